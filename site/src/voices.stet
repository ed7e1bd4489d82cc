// Reads the crowd's shouts aloud, since a real auctioneer hears them. It's a port so that a test
// can listen in.
import browser
import ./rules/bidding { Bidder }

pub port Voices {
  is_available() -> Bool
  say(words: Text, pitch: F64, rate: F64)
  is_speaking() -> Bool
  hush()
}

pub table pitch_of(bidder: Bidder) -> F64 {
  :anh   => 1.35
  :bruce => 0.5
  :carla => 1.15
  :dev   => 0.75
  :effie => 1.6
  :finn  => 0.95
}

pub data BrowserVoices {}

pub BrowserVoices is Voices {
  fn is_available(self) -> Bool { window.supports("speechSynthesis") }

  fn say(self, words: Text, pitch: F64, rate: F64) {
    utterance = SpeechSynthesisUtterance(words)
    utterance.lang = "en-AU"
    utterance.pitch = pitch
    utterance.rate = rate
    window.speech_synthesis.speak(utterance)
  }

  fn is_speaking(self) -> Bool { window.speech_synthesis.speaking }
  fn hush(self) { window.speech_synthesis.cancel() }
}
