// How a message's steps depend on its request and on each other.
import ./message { Message }

pub data Node {
  reads: List<Size> = [],  // the request fields that it reads
  needs: List<Size> = [],  // the steps whose results it reads, once for each result
  feeds: List<Size> = [],  // the steps that read its results, once for each result
}

pub data Graph {
  nodes: List<Node>,         // one for each step
  reader_counts: List<Int>,  // one for each request field
  writers: List<Size>,       // one for each reply field
}

pub fn Graph.new(message: Message) -> Graph {
  var graph = Graph {
    nodes: List.filled(message.steps.size, Node {}),
    reader_counts: List.filled(message.request.size, 0),
    writers: List<Size>.filled(message.reply.size, 0),
  }

  for index, step in message.steps {
    for field in step.outputs { graph.writers[field] = index }
    for input in step.inputs {
      match input {
        :request(field) => {
          graph.nodes[index].reads.push(field)
          graph.reader_counts[field] += 1
        }
        :reply(field) => {
          writer = graph.writers[field]
          graph.nodes[index].needs.push(writer)
          graph.nodes[writer].feeds.push(index)
        }
      }
    }
  }

  graph
}
