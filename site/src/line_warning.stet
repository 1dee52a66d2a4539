// Warns a lead about lines of a paste, before they add it.

// Every one is shown, since each may be someone who would be missed, or go on being rung.
pub view LineWarning(title: Str, remarks: [Text]) {
  if not remarks.is_empty() {
    <div class="alert warning">
      <div class="problems">
        <strong>{title}</strong>
        for remark in remarks row_height 20 { <p>{remark}</p> }
      </div>
    </div>
  }
}
