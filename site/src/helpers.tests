// What the page tests share. slow/listen.py is the test that uses real speakers.
import ./state/speakers { Speakers }

// These never get as far as playing, so the page keeps time by itself.
pub data UnopenedSpeakers {}

pub UnopenedSpeakers is Speakers {
  fn open(self) -> Speakers.open { :canceled }
}

pub data NoSpeakers {}

pub NoSpeakers is Speakers {
  fn open(self) -> Speakers.open { :missing }
}
