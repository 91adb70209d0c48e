// A field for a few paragraphs. It counts down as the limit nears, but never cuts off a paste.
pub view WritingBox(label: Str, typed: Str, limit: Int, ...textarea) {
  live left = limit - typed.char_count()

  <div>
    <label>{label} <textarea class="words" rows="4" dir="auto" ...></textarea></label>
    if @left < 0 {
      <small class="danger">{(-@left).with_noun("character", "characters")} " too long"</small>
    } else if @left <= 200 {
      <small class="muted">{@left.with_noun("character", "characters")} " left"</small>
    }
  </div>
}
