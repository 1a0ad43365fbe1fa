// Reads expressions and facts from text.
//
//     fact    = sum relation sum | "defined(" sum ")" | "defined_everywhere(" name ")"
//     sum     = product { ("+" | "-") product }
//     product = factor { ("*" | "/") factor }
//     factor  = ("+" | "-") factor | atom [ "^" exponent ]
//     atom    = number | name [ "(" sum { "," sum } ")" ] | "(" sum ")" | "|" sum "|"
//     name    = letters, digits and "_" | "'" any text "'"

import big { Integer }
import scan { ParseError, Scanner }
import ./expr { Expr }
import ./fact { Fact, Relation }
import ./fraction { Fraction }
import ./limits { max_nesting }

const digits = ascii_set("0123456789")

pub fn parse(text: Str) -> Expr fails ParseError | TooDeep {
  var input = scan.new(text)
  expression = parse_sum(edit input)
  input.expect_end()
  expression
}

pub fn parse_fact(text: Str) -> Fact fails ParseError | TooDeep {
  if only_argument(text, :defined) is some(expression) { return Fact.defined(expression) }
  if only_argument(text, :defined_everywhere) is some(:variable(name)) {
    return Fact.defined_everywhere(name)
  }

  var input = scan.new(text)
  left = parse_sum(edit input)
  relation = parse_relation(edit input)
  right = parse_sum(edit input)
  input.expect_end()
  Fact { left, relation, right }
}

// Returns none unless the whole text is the relation's name with one thing in parentheses.
fn only_argument(text: Str, relation: Relation) -> Expr? {
  var input = scan.new(text)
  if not input.eat_token(relation.symbol) or not input.eat_token("(") { return none }
  argument = parse_sum(edit input)
  if input.eat_token(")") and input.skip_to_token() is none { argument } else { none }
}

fn parse_relation(edit input: Scanner) -> Relation {
  for relation in Relation.all {
    if relation.is_comparison and input.eat_token(relation.symbol) { return relation }
  }

  fail input.error("expected <, <=, >, >=, == or !=")
}

// allow(deep-input): generated formulas nest deeply, and a test shows that this many levels fit.
fn parse_sum(edit input: Scanner) -> Expr {
  var terms: List<Expr> = [parse_product(edit input)]
  loop {
    if input.eat_token("+") {
      terms.push(parse_product(edit input))
    } else if input.eat_token("-") {
      terms.push(:negation(parse_product(edit input)))
    } else {
      return if terms.size == 1 { terms.remove(0) } else { :sum(terms) }
    }
  }
}

fn parse_product(edit input: Scanner) -> Expr {
  var factors: List<Expr> = [parse_factor(edit input)]
  loop {
    if input.eat_token("*") {
      factors.push(parse_factor(edit input))
    } else if input.eat_token("/") {
      factors.push(:power(parse_factor(edit input), -1))
    } else {
      return if factors.size == 1 { factors.remove(0) } else { :product(factors) }
    }
  }
}

fn parse_factor(edit input: Scanner) -> Expr {
  max_depth max_nesting

  if input.eat_token("+") { return parse_factor(edit input) }
  if input.eat_token("-") { return :negation(parse_factor(edit input)) }
  base = parse_atom(edit input)
  if input.eat_token("^") { :power(base, parse_exponent(edit input)) } else { base }
}

fn parse_exponent(edit input: Scanner) -> Int {
  is_enclosed = input.eat_token("(")
  _ = input.skip_to_token()
  start = input.offset()
  sign = if input.eat("-") { "-" } else if input.eat("+") { "+" } else { "" }
  exponent = "{sign}{input.eat_word(digits)}".to_int()
    else fail input.error_at(start, "expected a whole-number exponent that fits in 64 bits")
  if input.eat(".") {
    fail input.error_at(start, "an exponent has to be a whole number")
  }

  if is_enclosed { input.expect_token(")") }
  exponent
}

fn parse_atom(edit input: Scanner) -> Expr {
  if input.eat_token("(") { return parse_until(edit input, ")") }
  if input.eat_token("|") { return :absolute(parse_until(edit input, "|")) }
  if input.skip_to_token() is some('0'..='9' | '.') { return :number(parse_number(edit input)) }

  name = parse_name(edit input)
  if not input.eat_token("(") { return :variable(name) }
  if name == "abs" { return :absolute(parse_until(edit input, ")")) }
  var arguments: List<Expr> = [parse_sum(edit input)]
  while input.eat_token(",") { arguments.push(parse_sum(edit input)) }
  input.expect_token(")")
  :call(name, arguments)
}

fn parse_name(edit input: Scanner) -> Text {
  if input.eat_token("'") { return parse_quoted_name(edit input) }
  name = input.eat_chars_while(c => expr.is_name_char(c))
  if name.is_empty() { fail input.error("expected a number, a name, ( or |") }
  name
}

fn parse_until(edit input: Scanner, closer: Str) -> Expr {
  inner = parse_sum(edit input)
  input.expect_token(closer)
  inner
}

// A quote inside the name is written twice.
fn parse_quoted_name(edit input: Scanner) -> Text {
  var name = ""
  loop {
    name.add(input.eat_until('\''))
    if not input.eat("'") { fail input.error("expected a closing quote") }
    if not input.eat("'") { return name }
    name.add("'")
  }
}

// A decimal is read exactly, so 0.1 is 1/10.
fn parse_number(edit input: Scanner) -> Fraction {
  whole = input.eat_while(digits)
  decimals = if input.eat(".") { input.eat_while(digits) } else { "" }
  all_digits = "{whole}{decimals}"
  numerator =
    Integer.parse_decimal(all_digits, all_digits.size) else fail input.error("expected a digit")
  Fraction.ratio(numerator, Integer.from_int(10).pow(decimals.size))
}
