// Groups an unbroken stream of labeled values into records and subrecords.

pub module

import ./src/costs
import ./src/schema as schemas

pub type Occurs = schemas.Occurs
pub type Field = schemas.Field
pub type Schema = schemas.Schema
pub type SchemaError = schemas.SchemaError
pub type Penalties = costs.Penalties
