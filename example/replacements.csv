old_code,new_code
CAFE-200G,CAFE-180G
