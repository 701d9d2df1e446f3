import io

// A file isn't as this program would have left it.
pub data Damage { path: Text, problem: Text }

pub fn damage(folder: io.Folder, file: Str, problem: Str) -> Damage {
  Damage { path: folder.name_of(file), problem }
}

pub fn Damage.message(self) -> Text { "{@path} can't be trusted: {@problem}" }
