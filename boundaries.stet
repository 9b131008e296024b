// Groups an unbroken stream of labeled values into records and subrecords.

pub module

import ./src/costs
import ./src/records
import ./src/schema as schemas

pub type Occurs = schemas.Occurs
pub type Field = schemas.Field
pub type Schema = schemas.Schema
pub type SchemaError = schemas.SchemaError
pub type Penalties = costs.Penalties
pub type Labeled = records.Labeled
pub type Value = records.Value
pub type Missing = records.Missing
pub type Record = records.Record
