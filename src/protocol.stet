// What an app can ask, and what it can be told. requests.stet reads the one, and replies.stet
// writes the other.
import ./answer { Answer }
import ./registry { Token }
import ./sender { Change, Refusal }
import ./stream { Rate }

pub type Verb = open | register | remove | cap | estimate | close

pub type Command = open | change(Token, Change) | estimate(Token, Rate) | close(Token)

// `command` is none if the words after the number aren't what the verb needs.
pub data Request { verb: Verb, number: Size, command: Command? }

pub type Reply = opened(Token) | done | divided(Answer) | refused(Refusal)
