// What is wrong with one line of the input. Columns count from 0, as a terminal shows them.
pub data Mistake { message: Text, column: Size? = none }
