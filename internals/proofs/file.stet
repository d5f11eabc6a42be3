// What follows from the counts including a file's references.

part of file

proof fn blocks_are_counted(file: File, storage: Storage) {
  require file.is_stored_in(storage)
  claim every block in 0..block_limit {
    file.map.at(block) == -1 or storage.count(file.map.at(block)) > 0
  }

  claim every block in 0..block_limit {
    file.map.at(block) == -1 or file.references(file.map.at(block)) > 0
  }

  prove every block in 0..block_limit {
    file.map.at(block) == -1 or file.references(file.map.at(block)) > 0
  } by {
    are_references(file.map, block, block)
  }
}

proof fn is_on_device(file: File, storage: Storage) {
  require file.is_stored_in(storage)
  claim every block in 0..block_limit { fits_device(file.map.at(block), storage.block_size) }
  claim every offset: Offset {
    address = address_of(file.map, storage.block_size, offset)
    address == -1
      or (0 <= address < storage.device.size()
        and file.references(block_of(address, storage.block_size)) > 0
        and storage.is_used(address))
  }

  blocks_are_counted(file, storage)
  prove every offset: Offset {
    address = address_of(file.map, storage.block_size, offset)
    address == -1 or address < storage.device.size()
  } by {
    used_is_on_device(storage, address_of(file.map, storage.block_size, offset))
  }
}

proof fn same_blocks(a: FileMap, b: FileMap) {
  require every block in 0..block_limit { a.at(block) == b.at(block) }
  claim every target: Int { references(a, target) == references(b, target) }

  prove every target: Int { references(a, target) == references(b, target) } by {
    same_references(a, b, target, 0, block_limit)
  }
}

proof fn references_of_row(length: u32, location: file_map.Location) {
  spec row = FileMap.row(length, location)

  require row.is_valid()

  claim every target: Int {
    references(row, target) == Int(location <= target < location + length)
  }

  if length > 0 {
    passing_extent(row, 0, Extent { start: 0, end: length, location })
  }

  passing_extent(row, 0, Extent { start: length, end: block_limit, location: none })
}

proof fn among_one_more(extents: [Extent], last: Extent) {
  claim every block: Int {
    is_among(extents + [last], block)
      == (is_among(extents, block) or last.start <= block < last.end)
  }

  prove (extents + [last])[extents.size] == last
}
