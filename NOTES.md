# Notes

## Open questions
- Do "even line lengths" include a paragraph's last line? Here they do, so a line that's one word
  too long becomes two half lines, and not a full line and a stray word.
- Is a Python docstring a comment? Here it isn't. It's a value that the program can read, so it's
  left alone like any other string.
- Should a comment that follows code on its line be rewrapped? Here it isn't, since it would have to
  move, or go on beside other code.

## Rules that must always hold
1. The words of my comments stay the same, and in the same order.
2. Nothing outside my comments changes, even a string that looks like a comment.
3. What's judged to be a table, a drawing or code is untouched.
4. A new line break never makes an ordinary word look like a list marker.
5. A paragraph that fits is untouched, so a second run changes nothing.
6. A preview changes no file, and a save never leaves me with half a file.
