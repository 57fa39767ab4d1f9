// Stops a save from reaching another of the folder's files through a link.
part of folder

// A write follows links, and the limits only see the name that it starts from.
fn Folder.refuse_links(self, file: File) {
  end = @end_of_links(file)
  for other in File.all {
    if other == file { continue }
    if @end_of_links(other) == end
        or io.is_same_file(file.path_to_read(@path), other.path_to_read(@path)) {
      fail file.mistake("it's linked with {other.file_name}, so remove the link")
    }
  }
}

// If `file` is a link to nothing, this is the name in the folder that a save to it would make.
// Otherwise it's `file` itself.
fn Folder.end_of_links(self, file: File) -> Text {
  var name: Text = file.file_name
  loop {
    target = @missing_target(name) catch io.Error { reason: :invalid | :denied, .. } {
      // The links go round in a circle, or out of the folder.
      fail file.mistake("it's a link that can't be followed, so remove the link")
    }

    name = target else return name
  }
}

// Follows one link, if there's no file at its end. Both names are relative to the folder.
fn Folder.missing_target(self, name: Str) -> Text? {
  path = try @path.inside(name)
  if io.stat_no_follow(path)?.kind != :link or io.stat(path) is not none { return none }
  target = system.decode_file_name(file_details.link_target(path))
  file_details.resolve_inside_text(@path, @relative_target(name, target), :keep_link)
}

// Rewrites a link's target to start from the folder, which is the only form that can be resolved.
fn Folder.relative_target(self, link: Str, target: Str) -> Text {
  // An absolute target that's outside the folder stays absolute, and so is refused.
  if target.starts_with("/") { return target.trim_prefix("{io.real_path(@path)}/") }

  // Any other starts from where the link is, and a chain of links may go through a subfolder.
  if link.cut_last('/') is (subfolder, some(_)) { "{subfolder}/{target}" } else { target }
}
