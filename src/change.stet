// What a step did to its files, with all that it takes to reverse that.
import bytes { Bytes }
import ./commands { FileName }
import ./patch { Hunk }

// A file as it was left, and the way back.
pub data Edited { contents: List<u8>, undo: List<Hunk> }

pub data Change { files: Map<FileName, Edited> = Map() }

pub Change is Bytes { is_saved = true }
