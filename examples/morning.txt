book sales 100
book loans 50

# Three clerks draft at once.
elm: begin
oak: begin
ash: begin
elm: draft sales 40 Sale of 12 Elm Street, paid for by {#2}
ash: draft sales 10 Sale of Ash Lane, which falls through
oak: draft sales 70 Sale of Oak Farm
ash: rollback
oak: commit

# The loan is dropped, so the sale can't commit while it cites it.
elm: savepoint financing
elm: draft loans 12 Loan from the First Bank for {#1}
elm: rollback financing
elm: commit
elm: draft loans 9 Loan from the Second Bank for {#1}
elm: revise #1 sales 40 Sale of 12 Elm Street, paid for by {#3}
elm: commit

cancel sales/1 The buyer withdrew
