# boundaries

A Stet package that groups an unbroken stream of labeled values into records and subrecords.
