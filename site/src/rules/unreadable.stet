// Why a table is refused. The message is a sentence for the person who pasted it.
pub data Unreadable { message: Text }
