// What a director writes about a play. A form shows the message that follows each `where`.

pub type Title = Text
  where not it.is_blank() and it.char_count() <= 100, "Enter a title of up to 100 characters."

pub type Remark = Text where it.char_count() <= 500, "Keep this to 500 characters."

pub data PlayDetails { title: Title, venue: Remark }
