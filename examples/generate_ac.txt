buffer 16

message generate_ac
  request nonce     4
  request amount    4
  request pin_block 8 secret
  temp key 16
  reply cryptogram 8 at 0

  step verify: pin_block ->
  step derive after verify: nonce -> key
  step sign: key amount -> cryptogram
