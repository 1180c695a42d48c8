// The tool, the thread and the repeat that the visitor has chosen.
import ./wax/brush { Repeat }
import ./wax/stroke { Tool }
import ./wax/thread { Style }

pub var tool = Tool.line
pub var style = Style.twisted
pub var repeat = Repeat.mirrored

// The page changes tools by `studio.choose_tool`, which deals with the stroke in hand first.
pub fn take_up(choice: Tool) { @tool = choice }

pub fn choose_style(choice: Style) { @style = choice }

pub fn choose_repeat(choice: Repeat) { @repeat = choice }
