// The diary that the page is reading, and what's been found in it.
import ./diary { Diary }
import ./obsessions
import ./sample

pub live shown = Diary(sample.passages())
pub live found = obsessions.find(@shown)
