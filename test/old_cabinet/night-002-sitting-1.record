{"adjourned":{"seed":15,"answers":[{"appeal":"airborne"},{"spread":"chairman"}]}}
3031361464
