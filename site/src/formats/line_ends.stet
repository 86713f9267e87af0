// A cell's line ends depend on how its file arrived, since pasting turns each of them into "\n".

pub fn plain(text: Str) -> Text { text.replace("\r\n", "\n").replace("\r", "\n") }
