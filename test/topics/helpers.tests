import algebra { parse, parse_fact, simplify }

// Returns the result and its conditions as they're printed, such as "1 if x != 0".
pub fn answer(text: Str, facts: [Str] = []) -> Text {
  "{simplify(parse(text), facts.map(parse_fact))}"
}
