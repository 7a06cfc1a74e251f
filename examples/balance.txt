buffer 12

message balance
  request account 8
  request nonce   4

  reply status 2 at 0
  reply amount 6
  reply mac    4

  step check:  account -> status
  step lookup: account -> amount
  step seal reads_first: nonce status amount -> mac
