// A list of changes, newest first, that's fetched a page at a time.

pub const page_size = 20

// `count` is how many changes its caller asks the server for.
pub view Timeline(children: view(), edit count: Size, has_more: Bool, ...ol) {
  <ol class="timeline" ...>children()</ol>
  if has_more {
    <p><button on.click={@count += page_size}>"Show earlier changes"</button></p>
  }
}
