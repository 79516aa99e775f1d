// Claims about several calls, with a part for each subject. Each is on a function that makes the
// real calls, and is only there to be proved. Beside it are the words and lemmas that it needs.
part proved/lengthening
part proved/resuming
part proved/second_line
part proved/window

import ./layout { Place }
import ./promises/moves { Move, last_read, stand_after }
import ./reading { Mark }
import ./track { Track, clean_marks_fit_lookalikes, lookalikes_go_both_ways }
import ./tracker { PlateCount, Tracker }
