say: Is that a cat?
|           caaat?
|
| Is that a
like: Is that an *el-e-phant?
