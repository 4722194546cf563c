// All that an apply or an undo knows before it visits any folder.
import ./masters { Masters }
import ./records { Records }
import ./survey { Survey }
import ./tree { Tree }

// `records` is none if the history has no records line.
pub data Job { masters: Masters, tree: Tree, survey: Survey, records: Records? }
