// Places on the page, and the steps between them.

// Rows and columns count from 0. The margin's columns are negative.
pub data Spot { row: Int, column: Int }
