// A command palette. Give it what someone has typed, such as "of", and it lists what they may mean.

import abbrev { Query }
import unicode

data Command { title: Text, shortcut: Text }

const commands: List<Command> = [
  Command { title: "Go to Definition", shortcut: "F12" },
  Command { title: "Switch Profile", shortcut: "Ctrl+K P" },
  Command { title: "Open Recent File", shortcut: "Ctrl+R" },
  Command { title: "Open File", shortcut: "Ctrl+O" },
  Command { title: "Select All", shortcut: "Ctrl+A" },
  Command { title: "Save All", shortcut: "Ctrl+K S" },
  Command { title: "Save", shortcut: "Ctrl+S" },
  Command { title: "Export Résumé", shortcut: "Ctrl+E" },
]

fn palette(typed: Str) -> List<Text> {
  query = Query(typed, :fold(unicode.fold_char))
  query.rank(commands, command => command.title).map(found => {
    title = bracketed(found.item.title, found.positions)
    "{found.score}  {title}  ({found.item.shortcut})"
  })
}

fn bracketed(title: Str, positions: [Size]) -> Text {
  var output = ""
  for span in abbrev.spans(title, positions) {
    if span.is_highlighted { output.add("[{span.text}]") } else { output.add(span.text) }
  }

  output
}

fn main() -> u8 {
  [argument] = Env.args() else return usage()
  typed = argument.utf8() else return usage()
  for line in palette(typed) { Console.print(line) }
  0
}

fn usage() -> u8 {
  Log.line("give one abbreviation, such as: of")
  2
}
