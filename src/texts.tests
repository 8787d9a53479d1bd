// Helps tests to write large charts.

// A copy of the text for each number from 0 up, which `#` stands for.
pub fn numbered(count: Int, text: Str, separator: Str = "\n") -> Text {
  List.filled_by(count, number => text.replace("#", "{number}")).join(separator)
}
