import ../rules/samples { far_off, postcard_of }

test "a saved picture's greeting has its district, and the score that it earned in its own year" {
  expect greeting(postcard_of(far_off)) == "Greetings from Mickle Moor · 59 of 100"
  expect greeting(postcard_of(far_off.after(0))) == "Greetings from Mickle Moor · 74 of 100"
}
