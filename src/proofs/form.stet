// The lemma for form.stet.
part of form

pub proof fn flattening_keeps_rows<T: Exact>(fields: [Field], parts: [List<T>]) {
  require parts.size == fields.size
  require every index, field in fields { parts[index].size == field.place.value.rows }
  claim parts.flat_map(part => part).size == row_count(fields)
  claim every index, part in parts {
    identical(rows_of(fields, index, parts.flat_map(each => each)), part)
  }

  decreases fields.size

  if fields.size > 0 {
    flattening_keeps_rows(fields[..fields.size - 1], parts[..parts.size - 1])
  }
}
