// Damages marks, for the scripts in test/ and bench/.
import railmarks { Mark }

// What a plate that should give this mark gives when it's misread.
pub fn opposite(mark: Mark) -> Mark {
  match mark {
    :long => :short
    :short => :long
    :hidden => :hidden
  }
}
