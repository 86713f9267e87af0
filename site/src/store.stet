// The board, which is saved in the browser. It changes only through the functions here.
import storage
import ./sample/sample

// The area :unsent outlasts a browser's crash.
live saved = storage.slot("board", sample.sample_board(), area: :unsent)

pub live board = @saved.value
