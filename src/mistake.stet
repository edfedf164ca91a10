// A request that can't be met, with the message for the user.

pub data Mistake { message: Text }
