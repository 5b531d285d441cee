domain   example.com
mailbox  ann@example.com
mailbox  bob@example.com
forward  ann@example.com  -> ann@example.com, ann@home.example  # keeps a copy
alias    team@example.com -> ann@example.com, bob@example.com, bob+team@example.com
catchall example.com      -> bob@example.com

# A mistake: these two only pass mail to each other.
alias    help@example.com    -> support@example.com
alias    support@example.com -> help@example.com
