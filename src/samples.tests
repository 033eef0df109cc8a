// The patterns that the tests share. The pullover is the one in README.md.
import json
import ./pattern { Pattern }

const example: [u8] = embed "../example.json"

pub fn pullover_json() -> Text { example.utf8() else panic("example.json is text") }

pub fn pullover() -> Pattern { json.decode<Pattern>(example) }

// A pattern with very few rows and every kind of number, for tests that send thousands of requests.
pub fn swatch_json(title: Str) -> Text {
  swatch = `{"title":"TITLE","sizes":["S","M"],"gauge":{"stitches":20,"rows":20,"mm":100},`
    + `"pieces":[{"name":"swatch","instructions":[`
    + `{"do":"cast_on","id":"on","stitches":[2,4]},`
    + `{"do":"work","id":"hem","rows":[1,1],"increase":[1,1],"decrease":[1,1],`
    + `"across":{"multiple":[2,2],"plus":[0,0]}},`
    + `{"do":"repeat","id":"once","times":[1,1],"group":[{"id":"a","rows":[1,1]}]},`
    + `{"do":"repeat","id":"grow","until":[3,5],"group":[{"id":"b","rows":[1,1],"increase":[1,1]}]},`
    + `{"do":"bind_off","id":"off","stitches":[3,5]}]}],`
    + `"seams":[{"id":"sew","text":"","edge":["on","hem"],"to":["off"],"ease_mm":1}]}`
  swatch.replace("TITLE", title)
}
