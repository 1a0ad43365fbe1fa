// Writes an expression as text, with the parentheses that it needs.

part of expr

import unicode

pub Expr is Shown {
  fn text(self) -> Text {
    var out = ""
    write(edit out, self, :sum)
    out
  }
}

// From the loosest to the tightest.
type Binding = sum | product | power | atom

fn binding_of(expression: Expr) -> Binding {
  match expression {
    :sum(_) => :sum
    :product(_) | :negation(_) | :power(_, -1) => :product
    :number(number) if number.is_negative() or not number.is_whole() => :product
    :power(_, _) => :power
    :number(_) | :variable(_) | :absolute(_) | :call(_, _) => :atom
  }
}

// Adds parentheses if the expression binds less tightly than its place needs.
fn write(edit out: Text, expression: Expr, needed: Binding) {
  is_too_loose = Int(binding_of(expression)) < Int(needed)
  if is_too_loose { out.add("(") }
  match expression {
    :number(number) => out.add("{number}")
    :variable(name) => out.add(written_name(name))
    :sum(terms) => write_sum(edit out, terms)
    :product(factors) => write_product(edit out, factors)
    :negation(inner) => {
      out.add("-")
      write(edit out, inner, :product)
    }
    :power(divisor, -1) => {
      out.add("1/")
      write(edit out, divisor, :power)
    }
    :power(base, exponent) => {
      write(edit out, base, :atom)
      out.add("^{exponent}")
    }
    :absolute(inner) => {
      out.add("|")
      write(edit out, inner, :sum)
      out.add("|")
    }
    :call(name, arguments) => write_call(edit out, name, arguments)
  }

  if is_too_loose { out.add(")") }
}

fn write_sum(edit out: Text, terms: [Expr]) {
  first = terms.first() else return out.add("0")
  write(edit out, first, :product)
  for term in terms[1..] {
    if term is :negation(subtracted) {
      out.add(" - ")
      write(edit out, subtracted, :product)
    } else {
      out.add(" + ")
      write(edit out, term, :product)
    }
  }
}

fn write_product(edit out: Text, factors: [Expr]) {
  first = factors.first() else return out.add("1")
  write(edit out, first, :product)
  for factor in factors[1..] {
    if factor is :power(divisor, -1) {
      out.add("/")
      write(edit out, divisor, :power)
    } else {
      out.add("*")
      write(edit out, factor, :power)
    }
  }
}

fn write_call(edit out: Text, name: Str, arguments: [Expr]) {
  out.add("{written_name(name)}(")
  for at, argument in arguments {
    if at > 0 { out.add(", ") }
    write(edit out, argument, :sum)
  }

  out.add(")")
}

pub fn is_name_char(c: Char) -> Bool { unicode.is_letter(c) or c is '0'..='9' | '_' }

// A name such as "a+b" or "2" is quoted, or it would be read as something else.
fn written_name(name: Str) -> Text {
  is_plain =
    name.get(0) is some(first) and not first.is_digit() and name.chars.all(c => is_name_char(c))
  if is_plain { name } else { "'{name.replace("'", "''")}'" }
}
