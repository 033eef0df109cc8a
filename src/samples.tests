// The pattern that the tests share, which is the one in README.md.
import json
import ./pattern { Pattern }

const example: [u8] = embed "../example.json"

pub fn pullover_json() -> Text { example.utf8() else panic("example.json is text") }

pub fn pullover() -> Pattern { json.decode<Pattern>(example) }
