// The scores that the tests of more than one subject give to the command.

// The hat plays every 125 ms, which is too fast for one gate. Each marble is back in about 1 s.
pub const beat = """
  title Beat
  ride 200ms
  drum kick drop 80cm return 400ms
  drum hat drop 20cm return 500ms
  section a
  hat  xxxx xxxx
  kick x... x...
  play a a
  """

pub const beat_report = """
  Beat: approved
  20 notes in 1 turn of 2s, with no empty drop and no overflow

  chute  plays  pins  slots  stock  lowest  highest  left
      1  kick      4      1      3       0        3     3
      2  hat       8      2      4       0        4     4
      3  hat       8      2      3       0        3     3

  distributor: 3 2 3 2 1
  stock: 10 marbles

  """

// The lift can't keep up with this, unless it's given a rest.
pub const kick_loop = """
  title Loop
  lift 300ms
  drum kick drop 80cm return 400ms
  section a
  kick x.x.x.x.x.x.x.x.
  play a
  """

// One drum, with a note every half second.
pub fn pulse(crank: Str, returns: Str) -> Text {
  """
    title Pulse
    turns 3
    ride 100ms
    crank {crank}
    drum kick drop 80cm return {returns}
    section a
    kick x... x...
    play a a
    """
}

// One hat, whose marble falls for 45 ms. It's quick to record.
pub fn one_hat(rhythm: Str, returns: Str = "1s") -> Text {
  "drum hat drop 1cm return {returns}\nsection a\nhat {rhythm}\nplay a"
}
