// What follows from the counts including a file's references.

part of file

proof fn blocks_are_counted(file: File, storage: Storage) {
  require file.is_stored_in(storage)
  claim every block in 0..block_limit {
    file.map.at(block) == -1 or storage.count(file.map.at(block)) > 0
  }

  claim every block in 0..block_limit {
    file.map.at(block) == -1 or file.references(file.map.at(block)) > 0
  }

  prove every block in 0..block_limit {
    file.map.at(block) == -1 or file.references(file.map.at(block)) > 0
  } by {
    are_references(file.map, block, block)
  }
}

proof fn is_on_device(file: File, storage: Storage) {
  require file.is_stored_in(storage)
  claim every block in 0..block_limit { fits_device(file.map.at(block), storage.block_size) }
  claim every offset: Offset {
    address = address_of(file.map, storage.block_size, offset)
    address == -1
      or (0 <= address < storage.device.size()
        and file.references(block_of(address, storage.block_size)) > 0
        and storage.is_used(address))
  }

  blocks_are_counted(file, storage)
  prove every offset: Offset {
    address = address_of(file.map, storage.block_size, offset)
    address == -1 or address < storage.device.size()
  } by {
    used_is_on_device(storage, address_of(file.map, storage.block_size, offset))
  }
}
