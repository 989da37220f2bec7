// Follows a file's code in the grammar of its language, where that decides what's a comment.
import ./attributes
import ./javascript
import ./languages { Grammar }
import ./literals
import ./shell
import ./sql

// What the code so far has shown.
pub type Follower =
  | plain
  | javascript(javascript.Script)
  | rust(attributes.History)
  | shell(shell.Script)
  | sql(sql.Script)

pub fn Follower.new(grammar: Grammar?) -> Follower {
  match grammar {
    some(:javascript(has_jsx)) => :javascript(javascript.Script { has_jsx })
    some(:rust) => :rust(attributes.History {})
    some(:shell) => :shell(shell.Script {})
    some(:sql(has_hash_comments)) => :sql(sql.Script { has_hash_comments })
    some(:yaml) | none => :plain
  }
}

// Takes note of the code at `start`, which opens no string. Only white space and comments are
// between `code_end` and there. Returns where code goes on, or none if a JSX element opens.
pub inline fn Follower.follow(
  edit self,
  source: [u8],
  start: Size,
  code_end: Size,
  edit nesting: shell.Nesting,
) -> Size? {
  end = literals.token_end(source, start)
  match edit self {
    :plain => end
    :javascript(script) => script.follow(source, start, end, code_end)
    :rust(history) => {
      history.follow(source, start)
      end
    }
    :shell(script) => script.follow(source, start, end, edit nesting)
    :sql(script) => script.follow(source, start, end)
  }
}

// Takes note of a comment, and returns whether it goes on from an attribute that holds a fence.
pub fn Follower.follow_comment(edit self, comment: [u8]) -> Bool {
  edit self is :rust(history) and history.follow_comment(comment)
}
