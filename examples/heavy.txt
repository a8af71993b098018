 Storage
 ===============      ┏━━━━━━┓      ╔════════╗
                      ┃ live ┣━━━━━►║ backup ║
 +======+======+      ┗━━┳━━━┛      ╚═══╤════╝
 | type | size |         ┃              │
 +------+------+         ▼              ▼
 | disk | 2 TB |     ---------     o===o---o===>
 +------+------+
                     |<==== x == y ====>|
