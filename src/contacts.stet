// Counts the strokes at each character of a label, since they decide how it's read.

// The strokes that end together at a character. They may touch others too, as a `||` does, and
// `is_first` and `is_last` say where this one comes among those, in reading order.
pub data Touch { bonds: Int, oxygens: Int, is_first: Bool, is_last: Bool }

// The strokes at one character of a label. A stroke that touches several characters has its bonds
// counted at the first, and the others are marked as shared. `oxygens` counts the double strokes
// whose other end is at a label that's just O.
pub data Contact { bonds: Int = 0, is_shared: Bool = false, oxygens: Int = 0 }

// Which of its characters a stroke is taken to touch.
pub type Aim = as_drawn | only_first | only_last

// `touches` and the result have an item for each of a label's characters.
pub fn contacts_of(touches: [[Touch]], aim: Aim) -> List<Contact> {
  touches.map(here => {
    var contact = Contact {}
    for touch in here {
      is_counted = if aim == :only_last { touch.is_last } else { touch.is_first }
      if is_counted {
        contact.bonds += touch.bonds
        contact.oxygens += touch.oxygens
      } else if aim == :as_drawn {
        contact.is_shared = true
      }
    }

    contact
  })
}
