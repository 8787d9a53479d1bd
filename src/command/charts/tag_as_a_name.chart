chart reader {
  state Wait { on tag [tag] -> tag / tag }
  state tag {
    tag tag, seen
    tag seen; tag Wait
    on gone -> Wait
  }
}
