# The last trains of the evening. Each block's headway is in minutes.
block Harbour 3
block Junction 2

train 2N10
  Harbour  23:40 23:44
  Junction 23:44 23:50

# Exactly three minutes behind 2N10 at Harbour, which is compliant, but it catches up.
train 1N12
  Harbour  23:47 23:49
  Junction 23:49 23:52

train 2N14
  Harbour  23:55 23:59
  Junction 23:59 00:04

train 6F01
  Harbour  00:01 00:06
  Junction 00:06 00:12
