// What's wrong with one bracket or one line of payments, in words for the person who wrote it. It
// doesn't say where: the code that goes through the brackets or the lines adds that.
pub data Mistake { message: Text }

pub fn mistake(message: Str) -> Mistake { Mistake { message } }
