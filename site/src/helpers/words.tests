// Reading the words that are painted on the range. The test needs `with Lettering = Reader {}`.
import test_tabs { BrowserTab, wait }
import ../paint/lettering { Lettering }
import ../rules/vector { Vector }
import ./pixels { camera_of }

// `at` is on the range.
pub data Word { text: Text, at: Vector }

// All the words of one frame, which is the one that a change of size causes.
pub fn read_range(tab: BrowserTab, screen: (Int, Int)) -> List<Word> {
  wait(1s)
  earlier = Lettering.write.calls.size
  tab.resize(screen.0, screen.1)
  wait(1s)
  fitted = camera_of(tab)
  Lettering.write.calls[earlier..].map(call => Word {
    text: call.args.text,
    at: fitted.to_range(call.args.at),
  })
}
