# A card reader with a 32-byte buffer.
buffer 32

message authorize
  request command    2
  request amount     6
  request currency   2
  request nonce      4
  request pin_block  8
  request card       10

  reply status       2 at 0
  reply cryptogram   8
  reply token        10
  reply receipt      8
  reply mac          4 at 28

  step verify:   command pin_block card -> status
  step sign:     amount currency nonce card -> cryptogram
  step tokenize: card -> token
  step print:    amount currency -> receipt
  step seal:     status cryptogram token receipt nonce -> mac

message challenge
  request command    2
  request nonce      8

  reply response     8
  reply status       2

  step encrypt reads_first: nonce -> response
  step accept:              command -> status
