// How a message's steps depend on its request and on each other.
import ./message { Message }

pub data Node {
  reads: List<Size> = [],  // the request fields that it reads
  needs: List<Size> = [],  // the steps that it's after, and the writer of each result that it reads
  feeds: List<Size> = [],  // the steps that need it, as many times as they do
  temps: List<Size> = [],  // the working values that it reads or writes
  temp_bytes: Int = 0,     // the size of those that it writes
}

pub data Graph {
  nodes: List<Node>,         // one for each step
  reader_counts: List<Int>,  // one for each request field
  writers: List<Size>,       // one for each reply field
  temp_writers: List<Size>,  // one for each working value
  temp_uses: List<Int>,      // for each working value, how many steps read or write it
}

pub fn Graph.new(message: Message) -> Graph {
  var graph = Graph {
    nodes: List.filled(message.steps.size, Node {}),
    reader_counts: List.filled(message.request.size, 0),
    writers: List<Size>.filled(message.reply.size, 0),
    temp_writers: List<Size>.filled(message.temps.size, 0),
    temp_uses: List.filled(message.temps.size, 0),
  }

  for index, step in message.steps {
    for output in step.outputs {
      if output is :reply(field) { graph.writers[field] = index }
      if output is :temp(temp) {
        graph.temp_writers[temp] = index
        graph.use_temp(temp, index)
      }
    }

    graph.nodes[index].temp_bytes = message.temp_bytes(step.outputs)
    for earlier in step.after { graph.link(earlier, index) }
    for input in step.inputs {
      match input {
        :request(field) => {
          graph.nodes[index].reads.push(field)
          graph.reader_counts[field] += 1
        }
        :reply(field) => graph.link(graph.writers[field], index)
        :temp(temp) => {
          graph.link(graph.temp_writers[temp], index)
          graph.use_temp(temp, index)
        }
      }
    }
  }

  graph
}

fn Graph.link(edit self, earlier: Size, later: Size) {
  @nodes[later].needs.push(earlier)
  @nodes[earlier].feeds.push(later)
}

fn Graph.use_temp(edit self, temp: Size, step: Size) {
  @nodes[step].temps.push(temp)
  @temp_uses[temp] += 1
}
