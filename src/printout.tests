// A file of sheets, and the file of their keys.
pub data FilePair { sheet: File, key: File }

pub fn pairs_in(made: Printout) -> List<FilePair> {
  made.files.chunks(2).map(pair => FilePair { sheet: pair[0], key: pair[1] })
}
