// Why a call on a volume failed. After any but `power_cut`, the files are as they were.
pub table Problem  | message: Str {
  bad_path         | "a name is \".\" or \"..\", or is over 255 bytes"
  missing          | "there's no such file or folder"
  exists           | "that name is taken"
  not_a_folder     | "that's a file, and not a folder"
  not_a_file       | "that's a folder, and not a file"
  not_empty        | "the folder isn't empty"
  is_root          | "the top folder can't be removed"
  inside_itself    | "a folder can't be moved inside itself"
  lost             | "a block that's needed has no good copy left"
  damaged_data     | "some of the file's data is damaged"
  full             | "the disk is full"
  power_cut        | "the power was cut, so the disk has to be mounted again"
  no_volume        | "no volume was found on the disk"
  corrupt          | "the volume's blocks are intact, but contradict each other"
  allowance_in_use | "there are more extra copies than that allowance would pay for"
}

Problem is Shown {
  fn text(self) -> Text { copy @message }
}
