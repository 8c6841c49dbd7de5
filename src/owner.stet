// Who a sector can belong to.

// Identifies a file or a folder, wherever it's moved. An id is never reused.
pub type FileId = u32

// The bookkeeping that the whole volume shares.
pub table Structure | title: Str {
  header            | "header"
  reverse_map       | "reverse map"
  catalog           | "catalog"
  name_index        | "name index"
  loss_list         | "list of lost bytes"
}

// `offset` is where the sector's first byte is in the file.
pub data FilePosition { file: FileId, offset: Int }

pub type Owner = contents(FilePosition) | file_map(FileId) | bookkeeping(Structure) | retired

// The file whose contents or map this is.
pub fn Owner.file(self) -> FileId? {
  match self {
    :contents(position) => position.file
    :file_map(file) => file
    :bookkeeping(_) | :retired => none
  }
}
