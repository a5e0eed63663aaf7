// Reads the commands that README.md shows, so that scripts can run them as they stand.

const readme: [u8] = embed "../README.md"

// Each indented block under a third-level heading, without its indent.
pub fn blocks_under(heading: Str) -> List<Text> {
  text = readme.utf8_lossy()
  rest = text.cut_text("\n### {heading}\n").1 else panic("README.md has nothing on: {heading}")
  blocks = rest.cut_text("\n#").0.split_text("\n\n").filter(block => block.starts_with("    "))
  if blocks.is_empty() { panic("README.md has no commands for: {heading}") }
  blocks.map(block => block.lines().map(line => line.trim_prefix("    ")).join("\n"))
}
