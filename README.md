# Finish the Multiplication Table
A terminal editor for small invented multiplications.
