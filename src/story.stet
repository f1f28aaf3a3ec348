// A story that a member wrote to a round's prompt. It's published elsewhere, and only linked here.

pub type Title = Text
  where not it.is_blank() and it.char_count() <= 120, "Enter a title of up to 120 characters."

pub type Link = Text
  where it.size <= 500
      and (it.starts_with("https://") or it.starts_with("http://"))
      and safe_href(it) is not none, "Enter the story's whole address, beginning with https://."

pub data Story { title: Title, link: Link, shared: Moment }
