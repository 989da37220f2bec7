test "statements" {
  expect is_statement(
    each(
      "if (ready) \{",
      "} else",
      "unsigned long count;",
      "total = the first value and then all of the others",
      "const name = await load(path)",
      "for item in order.items:",
      "if user is not None and user.is_admin and not locked and name in names:",
      "public static final long serial version;",
      "from os import path",
      "$ make all",
      "#include <stdio.h>",
      "SELECT name, size FROM files WHERE the size is large",
    )
  )
}

test "lines that are more like code than prose" {
  expect resembles_code(
    each(
      `print("all of these words are inside of a string")`,
      `echo "all of these words are inside of a string"`,
      `"all of these words are inside of a string",`,
      "docker run --rm image build test deploy",
      "12,ann,4.5,true",
      "(ADD (SHIFT [c] x) (MASK [d] y))",
      "return first_name if name is not None and name in names else self.name",
      `<a href="x">link</a>`,
    )
  )
}

test "prose that mentions code" {
  text = each(
    "Calls open_file(), read_all() and close_file() in that order.",
    "the value is in `a = b[i];` unless it has been freed by then",
    "this only happens when the count is zero and the list is empty;",
    `Fails with "no such file or folder" if it is missing`,
    "Lorem ipsum dolor sit amet sha256 consectetur 12 adipiscing elit sed do",
    "Gibt die Größe der Datei zurück, oder null",
  )
  expect is_clearly_prose(text)
}

expect not resembles_code("gibt nach 12 Versuchen auf und meldet dann einen Fehler")
