// The waters that she has singled out. Each is remembered by its name, so it's found again when
// Undo or Redo brings it back. Meanwhile it's as if she had singled out none.
import ../rules/waters { Waters }

// The one that has the handles and the fields. With none, the first water has them.
pub var picked: Text? = none

// The one that Results shows. With none, it shows all waters.
pub var chosen: Text? = none

// The one whose shape her unsaved outline will replace. With none, that adds a water.
pub var outlined: Text? = none

pub fn pick(name: Text) { @picked = name }

// Results also shows handles, so the water that she chooses there is picked too.
pub fn choose(name: Text?) {
  @chosen = name
  if name is not none { @picked = name }
}

pub fn outline(name: Text?) { @outlined = name }

pub fn clear() { (@picked, @chosen, @outlined) = (none, none, none) }

// The session calls this whenever the study changes. Undo, Redo and another tab each bring a whole
// study, so a renaming can only be told from the waters before and after.
pub fn follow(before: Waters, after: Waters) {
  (from, to) = after.renaming_since(before) else return
  if @picked == from { @picked = to }
  if @chosen == from { @chosen = to }
  if @outlined == from { @outlined = to }
}
