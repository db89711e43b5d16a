// Stand-ins for the ports by which copied text, notes and the canvas's words leave the page. A test
// reads what they were given from the port's `calls`.
import browser
import ../paint/lettering { Lettering }
import ../rules/vector { Vector }
import ../state/copier { Copier }
import ../state/speaker { Note, Speaker }

pub data WillingCopier {}

pub WillingCopier is Copier {
  fn write(self, _text: Str) -> Copier.write { :copied }
}

// Audio that's asleep wakes when it's asked to.
pub data Listener { is_asleep: Bool = false }

pub Listener is Speaker {
  fn is_awake(self) -> Bool { not @is_asleep }
  fn wake(edit self) { @is_asleep = false }
  fn play(self, _note: Note) {}
}

pub data Reader {}

pub Reader is Lettering {
  fn write(self, _pen: CanvasRenderingContext2D, _text: Str, _at: Vector) {}
}
