// The study that's open, and what follows from it.
import ../rules/paths { paths_of }
import ../rules/study { Study }

pub var current = Study.sample()

pub live herd = @current.herd
pub live recording = @current.herd.recording
pub live paths = paths_of(@herd)
