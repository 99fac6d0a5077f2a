// Which files belong to a framework, and not to the console itself.
import glob

pub type Framework { patterns: List<Text> }

pub const default_patterns = "*node_modules/*"

// Reads one pattern from each line, in which * matches anything. A comment begins with #.
pub fn Framework.parse(text: Str) -> Framework {
  var patterns = List<Text>()
  for line in text.trim_prefix("\u{feff}").lines() {
    pattern = line.trim()
    if not pattern.is_empty() and not pattern.starts_with("#") { patterns.push(pattern) }
  }

  Framework { patterns }
}

pub fn Framework.owns(self, file: Str) -> Bool {
  @patterns.any(pattern => glob.matches_wildcard(pattern, file))
}

test "a pattern has to match the whole name" {
  framework = Framework.parse("\u{feff}vendor/*\r\n# *\n\n  https://cdn.example/*\n")
  expect framework.owns("vendor/ui/grid.js") and framework.owns("https://cdn.example/a.js")
  expect not framework.owns("src/vendor/list.ts") and not framework.owns("# a")
}
