// Why a capture couldn't all be read, or its rows couldn't all be printed.
import io

// A file is cut short if it has shrunk since it was opened.
pub type ReadFailed = cut_short(name: Text) | unreadable(io.Error)

pub data WriteFailed { error: io.Error }
