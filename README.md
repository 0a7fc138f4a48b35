# Pilgrim Bus Boarding Desk

A TCP console that forms arriving pilgrims into busloads. Connect, and type HELP.
