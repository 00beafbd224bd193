# Transaction Interleaving Table
A full-screen terminal program that shows what each read sees when database transactions interleave.
