part of families
